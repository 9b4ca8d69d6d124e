# Employee share buyback

An HTTP service that spends a fixed budget on employees' sealed offers of shares.
