<!doctype html>
<html lang="en">
<head>
  <meta charset="utf-8">
  <meta name="viewport" content="width=device-width, initial-scale=1">
  <title>Allergen Trail Highlighter</title>
  <meta name="description" content="Highlight allergens in suppliers' statements, and follow them through seasonings and shared oil to the finished snacks.">
  <link rel="icon" href="/icon.svg">
  %SCRIPTS%
  %STYLES%
</head>
<body></body>
</html>
