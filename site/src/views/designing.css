/* The brush's hint keeps its room while the message covers it, so the board below doesn't move. */
.working { position: relative }
.working .usual { visibility: hidden }
.instead { position: absolute; inset: 0 }
