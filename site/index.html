<!doctype html>
<html lang="en">
<head>
  <meta charset="utf-8">
  <meta name="viewport" content="width=device-width, initial-scale=1">
  <title>Wings That Make Weather</title>
  <meta name="description" content="Fly an enormous bird whose wingbeats raise storms. Water the orchards, spare the hay, and get home.">
  <link rel="icon" href="/icon.svg">
  %SCRIPTS%
  %STYLES%
</head>
<body></body>
</html>
