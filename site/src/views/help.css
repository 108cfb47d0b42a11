ol { margin: 0; padding-inline-start: 1.4rem }
li { margin: 0 }
