form { display: flex; flex-flow: row wrap; align-items: center; gap: 0.5rem; max-width: none; margin-top: 1rem }
form input { flex: 0 1 16rem }
form button { margin: 0 }

/* A name reads as plain text until it's pointed at. */
.name { margin-inline-start: -0.6rem; text-overflow: ellipsis; width: calc(100% + 0.6rem); max-width: none; font-weight: 600 }
.name:not(:hover, :focus) { border-color: transparent; background: none; box-shadow: none }
