.handle { cursor: ew-resize; touch-action: pan-y; }
