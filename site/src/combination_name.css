.combination > span { display: inline-block; overflow-wrap: anywhere; }
