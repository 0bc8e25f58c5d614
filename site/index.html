<!doctype html>
<html lang="en">
<head>
  <meta charset="utf-8">
  <meta name="viewport" content="width=device-width, initial-scale=1">
  <meta name="description" content="Knot ropes in midair so that a highliner's own weight lowers her to each flag.">
  <title>A Web Between Peaks</title>
  %SCRIPTS%
  %STYLES%
</head>
<body></body>
</html>
