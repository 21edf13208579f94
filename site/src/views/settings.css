.setting { display: grid; grid-template-columns: 6.25rem 1fr; gap: 0.5rem; align-items: center }
.segmented, input { width: 100% }
.segmented button { flex: 1 }
.segmented + p { margin-top: -0.5rem; text-align: center }

/* Under 360 pixels, three buttons only fit beside their setting's name with less padding. */
@media (width < 22.5rem) {
  .setting button { padding-inline: 0.2rem }
}
