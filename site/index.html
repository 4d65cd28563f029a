<!doctype html>
<html lang="en">
<head>
  <meta charset="utf-8">
  <meta name="viewport" content="width=device-width, initial-scale=1">
  <title>Cells That Mark Places</title>
  <meta name="description" content="Watch forty invented place cells fire as a rat runs a track, and read its position back from the firings alone.">
  <link rel="icon" href="icon.svg">
  %SCRIPTS%
  %STYLES%
</head>
<body></body>
</html>
