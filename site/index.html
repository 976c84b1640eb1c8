<!doctype html>
<html lang="en">
<head>
  <meta charset="utf-8">
  <meta name="viewport" content="width=device-width, initial-scale=1">
  <title>The Line of Best Fit</title>
  <meta name="description" content="Fit a trend line by hand, watch its errors grow as squares, and see how one distant point can take control of it.">
  <link rel="icon" href="/icon.svg">
  %SCRIPTS%
  %STYLES%
</head>
<body></body>
</html>
