<!doctype html>
<html lang="en">
<head>
  <meta charset="utf-8">
  <meta name="viewport" content="width=device-width, initial-scale=1">
  <title>Tax Season Deadline Forecast</title>
  <meta name="description" content="Run a small tax office through its last five weeks, with a forecast of which returns will miss the deadline.">
  <link rel="icon" href="/icon.svg">
  %SCRIPTS%
  %STYLES%
</head>
<body></body>
</html>
