# Which Channel Is That Lamp

A web page, written in Stet, that finds which dimmer channel feeds each lamp of a house.
SPEC.md has the brief.
