/* On a phone, the buttons go under the description. */
.sections > li { flex-wrap: wrap }
.sections > li > div { flex: 1 1 18rem }
