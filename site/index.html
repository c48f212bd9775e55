<!doctype html>
<html lang="en">
<head>
  <meta charset="utf-8">
  <meta name="viewport" content="width=device-width, initial-scale=1">
  <meta name="description" content="Hold the sling while a newborn antelope learns to walk, and know when to let go.">
  <link rel="icon" href="/icon.svg">
  <title>First Hour on Legs</title>
  %SCRIPTS%
  %STYLES%
</head>
<body></body>
</html>
