<!doctype html>
<html lang="en">
<head>
  <meta charset="utf-8">
  <meta name="viewport" content="width=device-width, initial-scale=1">
  <title>Spending the Common Surplus</title>
  <meta name="description" content="A meeting queue for a commune’s spending requests, in which supporters pay from equal shares of the surplus.">
  <link rel="icon" href="jar.svg">
  %SCRIPTS%
  %STYLES%
</head>
<body></body>
</html>
