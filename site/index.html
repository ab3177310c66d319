<!doctype html>
<html lang="en">
<head>
  <meta charset="utf-8">
  <meta name="viewport" content="width=device-width, initial-scale=1">
  <meta name="description" content="Plan a nautilus shell, and live through its growth to see whether it floats upright at every age.">
  <title>A Shell to Grow Into</title>
  %SCRIPTS%
  %STYLES%
</head>
<body></body>
</html>
