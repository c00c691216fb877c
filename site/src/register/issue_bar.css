.issuing { display: flex; align-items: center; gap: 0.75rem; margin-bottom: 0.75rem; outline: none }
.issuing button { flex: none }
.issuing p { margin: 0 }
.alert { margin: 0 0 0.75rem }
