fieldset { display: grid; grid-template-columns: repeat(auto-fill, minmax(11rem, 1fr)); gap: 0.4rem 1rem }
fieldset label { overflow-wrap: anywhere }
.remove { margin-inline-end: auto }
