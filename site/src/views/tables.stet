// Chooses among the reports, which are all that's printed. Each has its own file in reports/.
import widgets/tabs
import ./reports/catch_up { CatchUp }
import ./reports/crews { Crews }
import ./reports/marshals { MarshalsSheets }
import ./reports/pace { PaceTable }
import ./reports/results { Results }
import ./reports/road_book { RoadBook }
import ./reports/score { Score }
import ./reports/times { Times }
import ./reports/timetable { Timetable }

pub table Report | title: Str {
  score          | "Score"
  catch_up       | "Catch-up"
  road_book      | "Road book"
  timetable      | "Timetable"
  pace           | "Pace table"
  crews          | "Crews"
  marshals       | "Marshals' sheets"
  times          | "Times"
  results        | "Results"
}

var report = Report.score

pub view Tables() {
  <section class="tables panel" aria-label="Timing tables" data-off-track="">
    <tabs.Tabs
      id="reports"
      class="screen-only"
      aria-label="Timing tables"
      items={Report.all}
      selected={@report}
      on.select={@report = value}
    >
      view label(tab) { {tab.title} }
    </tabs.Tabs>
    match @report {
      :score => <Score/>
      :catch_up => <CatchUp/>
      :road_book => <RoadBook/>
      :timetable => <Timetable/>
      :pace => <PaceTable/>
      :crews => <Crews/>
      :marshals => <MarshalsSheets/>
      :times => <Times/>
      :results => <Results/>
    }
  </section>
}
