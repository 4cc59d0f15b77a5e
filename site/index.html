<!doctype html>
<html lang="en">
<head>
  <meta charset="utf-8">
  <meta name="viewport" content="width=device-width, initial-scale=1">
  <title>A Boulder Rides the Glacier</title>
  <meta name="description" content="Choose snowy, mild and warm centuries to carry boulders down a branching glacier.">
  <meta name="theme-color" content="#142433">
  <link rel="icon" href="/icon.svg">
  %SCRIPTS%
  %STYLES%
</head>
<body></body>
</html>
