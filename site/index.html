<!doctype html>
<html lang="en">
<head>
  <meta charset="utf-8">
  <meta name="viewport" content="width=device-width, initial-scale=1">
  <title>Jam for Your Pan</title>
  <meta name="description" content="Turn a heap of fruit into a boiling plan for the pan, sugar and jars you actually have.">
  <link rel="icon" href="/plum.svg">
  %SCRIPTS%
  %STYLES%
</head>
<body></body>
</html>
