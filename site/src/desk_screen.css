li { flex-wrap: wrap; align-items: center }
li > .pet-heading { flex: 1 1 18rem }
