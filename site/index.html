<!doctype html>
<html lang="en">
<head>
  <meta charset="utf-8">
  <meta name="viewport" content="width=device-width, initial-scale=1">
  <title>Over the Fence to Tuesday</title>
  <meta name="description" content="A comic that you play. Throw anything awkward exactly one week into the future.">
  <link rel="icon" href="/ball.svg">
  %SCRIPTS%
  %STYLES%
</head>
<body></body>
</html>
