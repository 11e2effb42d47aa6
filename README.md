# Whose Prospect Is It

An HTTP service that books sales meetings with the rightful representative.
