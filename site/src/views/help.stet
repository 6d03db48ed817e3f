import icons { Icon }
import widgets/dialog
import widgets/shortcuts
import ../state/commands

pub view HelpButton() {
  var is_open = false

  <button class="ghost icon" aria-label="Help" data-tip="Help" on.click={@is_open = true}>
    <Icon name={icons.circle_question_mark}/>
  </button>
  if @is_open {
    <dialog.Dialog aria-label="How it works" on.close={@is_open = false}>
      <h2 tabindex="-1" autofocus>"How it works"</h2>
      <p>
        "In a regularity rally, crews try to hold set average speeds, and lose a point for each second that they're early or late at a checkpoint."
      </p>
      <p>
        "The red car is a trial crew. They pace themselves by their odometer, so they never notice its error. They do know what a delay has cost them, and can hurry to win it back, but never above the speed limit, and never by cutting a pause short."
      </p>
      <p>
        "On the day, name the real crews under Crews, and print the Marshals' sheets. Under Times, choose a control and type each car's time, followed by Enter, or paste a list. Then print the Results."
      </p>
      <shortcuts.Sheet commands={commands.all}/>
      <p>"The keys that add and remove don't work from the tables, Trial crew or Event."</p>
      <footer><button on.click={@is_open = false}>"Close"</button></footer>
    </dialog.Dialog>
  }
}
