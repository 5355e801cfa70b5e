# Where escape teams get stuck

A server that collects the events of escape room props, times each puzzle from when it became solvable, and shows shortcuts, bottlenecks and useless hints.
