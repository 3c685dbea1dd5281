# There and Back Story

A storytelling card game for three to six players, served over plain TCP.
