# Early Access Among Friends

An HTTP service that grants unfinished social features to clusters of friends, and withdraws them in
the same clusters.
