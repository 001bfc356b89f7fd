<!doctype html>
<html lang="en">
<head>
  <meta charset="utf-8">
  <meta name="viewport" content="width=device-width, initial-scale=1">
  <meta name="description" content="Furnish rooms whose pictures show one another, and fly down them forever.">
  <title>The Room Inside Itself</title>
  %SCRIPTS%
  %STYLES%
</head>
<body></body>
</html>
