<!doctype html>
<html lang="en">
<head>
  <meta charset="utf-8">
  <meta name="viewport" content="width=device-width, initial-scale=1">
  <title>Design Wall: arrange a group quilt</title>
  <meta name="description" content="Arrange a quilting circle's blocks, even up the rows with filler strips, and print a sewing order.">
  <link rel="icon" href="/icon.svg">
  %SCRIPTS%
  %STYLES%
</head>
<body></body>
</html>
