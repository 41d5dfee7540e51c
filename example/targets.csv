service,target,allowance
api,99.9%,8m
web,95%,
