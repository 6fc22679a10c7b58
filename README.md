# Cluster Console Fanout

A broker that shares the console output of a cluster's nodes with its operators.
