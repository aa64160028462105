# Commit 1: a desktop board, whose power section has two voltage regulators.
ann: create atlas
ann: part atlas socket-am5 1
ann: subassembly atlas power 1
ann: part power atx-24pin 1
ann: subassembly power vrm 2
ann: part vrm cap-10uF 4
ann: part vrm mosfet 2
ann: commit

# Commit 2: a server board, which follows the latest power section.
bob: create borealis
bob: part borealis socket-sp5 2
bob: link borealis power 2
bob: commit

# Commit 3: a certified board, which stays with the power section that it was tested with.
cy: create legacy
cy: link legacy power@1 1
cy: commit
