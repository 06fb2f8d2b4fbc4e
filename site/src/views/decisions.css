.screen { max-width: 52rem; }
li > div { flex: 1; }
.why { overflow-wrap: anywhere; }
