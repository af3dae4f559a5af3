# Artwork Tag Inference

An HTTP service that expands an illustration's tags through aliases and conditional rules, then explains its content label and who would see it.
