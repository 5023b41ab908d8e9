.name { display: block; white-space: nowrap; }
.name.long { white-space: normal; overflow-wrap: anywhere; }
