/* The height is held by an empty second column. A min-height that changed would switch off the
   browser's scroll anchoring, which keeps a slider under the finger on a phone. */
#steady { display: grid; grid-template-columns: minmax(0, 1fr) 0; align-items: start }
