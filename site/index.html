<!doctype html>
<html lang="en">
<head>
  <meta charset="utf-8">
  <meta name="viewport" content="width=device-width, initial-scale=1">
  <title>The Crochet Surveyor</title>
  <meta name="description" content="Send a beetle around loops of crochet, and use its arrow to find the hidden extra and missing stitches.">
  <meta name="theme-color" content="#14292e">
  <link rel="icon" href="/icon.svg">
  %SCRIPTS%
  %STYLES%
</head>
<body></body>
</html>
