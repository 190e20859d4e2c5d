<!doctype html>
<html lang="en">
<head>
  <meta charset="utf-8">
  <meta name="viewport" content="width=device-width, initial-scale=1">
  <meta name="color-scheme" content="dark">
  <meta name="description" content="Breed creatures whose eight genes are faders on a mixing desk, and listen to them grow.">
  <link rel="icon" href="/egg.svg">
  <title>The Mixing Desk Embryo</title>
  %SCRIPTS%
  %STYLES%
</head>
<body></body>
</html>
