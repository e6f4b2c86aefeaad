.checklist { --gap: 1rem }
.check > .row { flex-wrap: nowrap }
.verdict { white-space: nowrap }
li > div { flex: 1 1 20rem }
li > a { min-width: 7.5rem }
