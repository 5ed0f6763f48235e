<!doctype html>
<html lang="en">
<head>
  <meta charset="utf-8">
  <meta name="viewport" content="width=device-width, initial-scale=1">
  <title>Room on the Cluster</title>
  <meta name="description" content="A cloud console that explains why a workload won’t fit on a cluster with room to spare, and how to make room for it.">
  <link rel="icon" href="/icon.svg">
  %SCRIPTS%
  %STYLES%
</head>
<body></body>
</html>
