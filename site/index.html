<!doctype html>
<html lang="en">
<head>
  <meta charset="utf-8">
  <meta name="viewport" content="width=device-width, initial-scale=1">
  <title>Weighted Survey Results</title>
  <meta name="description" content="A weighted survey to explore. Click any answer to recut every other question.">
  %SCRIPTS%
  %STYLES%
</head>
<body></body>
</html>
