.checklist { columns: 2; column-gap: 2.5rem; font-size: .8rem; list-style: "☐  "; overflow-wrap: anywhere }
.checklist li { margin: 0 }
