.segmented { width: 100% }
.segmented button { flex: 1 }
.segmented + p { margin-top: -0.5rem; text-align: center }
