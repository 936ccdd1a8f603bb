<!doctype html>
<html lang="en">
<head>
  <meta charset="utf-8">
  <meta name="viewport" content="width=device-width, initial-scale=1">
  <title>A Crumb for Every Bearer</title>
  <meta name="description" content="Cut one enormous crumb so that each piece balances on the head of the tiny villager beneath it.">
  <link rel="icon" href="icon.svg">
  %SCRIPTS%
  %STYLES%
</head>
<body></body>
</html>
