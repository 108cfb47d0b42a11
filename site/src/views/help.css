ol { margin: 0; padding-inline-start: 1.4rem }
li { margin: 0 }
h3 { margin: 0; font-size: 1rem }
