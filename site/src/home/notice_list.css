.notices { --gap: 0.5rem }
.notices:empty { display: none }
.alert { display: flex; align-items: center; justify-content: space-between; gap: 1rem }
.alert p { overflow-wrap: anywhere }
.alert button { flex: none }
