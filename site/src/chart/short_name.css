/* The added part goes on a line of its own if there's no room for it beside the name. */
.given, .added { display: inline-block; max-width: 100%; vertical-align: top }
.given { overflow: hidden; text-overflow: ellipsis; white-space: nowrap }
