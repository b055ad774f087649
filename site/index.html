<!doctype html>
<html lang="en">
<head>
  <meta charset="utf-8">
  <meta name="viewport" content="width=device-width, initial-scale=1">
  <title>Just Evening It Up</title>
  <meta name="description" content="Two rival haircutters keep correcting each other, and the clippings set into a mosaic.">
  %SCRIPTS%
  %STYLES%
</head>
<body></body>
</html>
