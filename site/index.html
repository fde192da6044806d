<!doctype html>
<html lang="en">
<head>
  <meta charset="utf-8">
  <meta name="viewport" content="width=device-width, initial-scale=1">
  <title>Three Winters in the Cave</title>
  <meta name="description" content="A logic puzzle. Work out how a cave's ice grew from three surveys that count it row by row.">
  <meta name="theme-color" content="#10131e">
  <link rel="icon" href="./icon.svg">
  %SCRIPTS%
  %STYLES%
</head>
<body></body>
</html>
