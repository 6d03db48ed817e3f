.handle { cursor: ew-resize; touch-action: none; }
