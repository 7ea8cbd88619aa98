<!doctype html>
<html lang="en">
<head>
  <meta charset="utf-8">
  <meta name="viewport" content="width=device-width, initial-scale=1">
  <title>Before the Ink Dries</title>
  <meta name="description" content="A puzzle for lazy scribes. Fold the page to copy every wet mark, and finish the ornament before the ink dries.">
  <link rel="icon" href="icon.svg">
  %SCRIPTS%
  %STYLES%
</head>
<body></body>
</html>
