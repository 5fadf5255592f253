// Who may see and do what. An export that takes `Staff` is only for coaches.
