.timetable { min-width: 0; font-size: 0.825rem }
span { display: block; white-space: normal }
.features { overflow-wrap: anywhere }
.total { font-weight: 650 }

/* The columns take what their words need, so that all four fit a phone and no number is broken. */
.timetable :global(table) { table-layout: auto; width: 100%; min-width: 0 }
.timetable :global(:is(th, td)) { width: auto; padding-inline: 0.3rem; white-space: normal }
.timetable :global(:is(th, td):first-child) { padding-inline-start: 0 }
.timetable :global(:is(th, td):last-child) { padding-inline-end: 0 }

@media (width > 44rem) {
  .month { white-space: nowrap }
}
