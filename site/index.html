<!doctype html>
<html lang="en">
<head>
  <meta charset="utf-8">
  <meta name="viewport" content="width=device-width, initial-scale=1">
  <title>Does this need a chart notice?</title>
  <meta name="description" content="A hydrographer’s interview that decides, chart by chart, whether a newly reported depth needs an urgent warning, a correction or only the next edition.">
  <link rel="icon" href="/icon.svg">
  %SCRIPTS%
  %STYLES%
</head>
<body></body>
</html>
