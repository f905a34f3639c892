<!doctype html>
<html lang="en">
<head>
  <meta charset="utf-8">
  <meta name="viewport" content="width=device-width, initial-scale=1">
  <title>Dividing the Rhubarb</title>
  <meta name="description" content="Grow lumpy rhubarb crowns, split them with a spade, and spread Gran's clump through the village.">
  <link rel="icon" href="/icon.svg">
  %SCRIPTS%
  %STYLES%
</head>
<body></body>
</html>
