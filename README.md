# Inherited Settings Organizer

A full-screen terminal program for a tree of groups and computers that inherit their settings.
