.timetable { min-width: 0; font-size: 0.825rem }
span { display: block; white-space: normal; overflow-wrap: anywhere }
