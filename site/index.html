<!doctype html>
<html lang="en">
<head>
  <meta charset="utf-8">
  <meta name="viewport" content="width=device-width, initial-scale=1">
  <title>The Class Crosses an Ocean</title>
  <meta name="description" content="A water aerobics log that turns attendance into one shared voyage.">
  <link rel="icon" href="boat.svg">
  %SCRIPTS%
  %STYLES%
</head>
<body></body>
</html>
