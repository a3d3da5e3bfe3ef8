# Batch 0417
signed weigh: Ben
away Elif
