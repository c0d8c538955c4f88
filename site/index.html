<!doctype html>
<html lang="en">
<head>
  <meta charset="utf-8">
  <meta name="viewport" content="width=device-width, initial-scale=1">
  <title>Firing Notes to Kiln Program</title>
  <meta name="description" content="Turns a firing schedule in prose into segments for your own kiln and controller.">
  %SCRIPTS%
  %STYLES%
</head>
<body></body>
</html>
