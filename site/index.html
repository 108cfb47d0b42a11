<!doctype html>
<html lang="en">
<head>
  <meta charset="utf-8">
  <meta name="viewport" content="width=device-width, initial-scale=1">
  <title>Isolate: tests that isolate a condition</title>
  <meta name="description" content="A drill in choosing test cases that show each condition changes a decision by itself.">
  %SCRIPTS%
  %STYLES%
</head>
<body></body>
</html>
