h2:focus { outline: none }
.alert { margin-top: 0.6rem }
