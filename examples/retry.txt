# Bob reopens the revision that he had, makes his edit again, and updates before he commits.
bob: open borealis@2
bob: part borealis fan-header 4
bob: update
bob: commit
