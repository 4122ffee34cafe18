machine,travel,backup,slack
Rinser,,,
Filler,40,30,5
Labeler,90,60,5
Case packer,120,80,5
Palletizer,60,45,5
