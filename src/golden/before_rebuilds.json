{"prefix":"ACME","first_page":1,"installments":[{"first_page":1,"approval":"808d239c6475","entries":[{"first_page":1,"last_page":2,"group":"aea0432f94752d74f846669bc0e9c3b5fd03cf83a139c2edda978482e922f845","document":{"id":"M","original":{"path":"offer.txt","digest":"990ee0506b367ae0d6e92d2582a1e84d931ccb114248c1a4795e3e8af5130e25","is_container":false},"decision":"release","pages":2,"reason":"","encloses_restricted":false}},{"first_page":3,"last_page":5,"group":"aea0432f94752d74f846669bc0e9c3b5fd03cf83a139c2edda978482e922f845","document":{"id":"P","parent":"M","original":{"path":"mail/prices.pdf","digest":"eb29b31869a439654af9a9312d76de69e421f4d80530093cfcfcedd5b137c50d","is_container":false},"decision":"release","pages":3,"reason":"","encloses_restricted":false}},{"first_page":6,"last_page":6,"group":"aea0432f94752d74f846669bc0e9c3b5fd03cf83a139c2edda978482e922f845","document":{"id":"A","parent":"M","original":{"path":"advice.pdf","digest":"1fbe33883d866dde376841f2209c38a31890a6dec8f1bced060de879d4e280b9","is_container":false},"decision":"withhold","pages":4,"reason":"","encloses_restricted":false}},{"first_page":7,"last_page":8,"group":"0eba76ebcb9ed0d11319a599d6c3de1c029c923574502f8c8f399cca175ccec8","document":{"id":"T","original":{"path":"terms.pdf","digest":"2e9966a6dd345cabab519e50fece955706b266cc8c40adf3c165d45b5dc809a8","is_container":false},"decision":{"redact":{"path":"terms-1.pdf","digest":"358fda385ab3e71a95da8a139327950d0c6095d36f33cb697424aecd0d930e35","is_container":false}},"pages":2,"reason":"","encloses_restricted":false}},{"first_page":9,"last_page":9,"group":"afc825ac29e8bbe14ccdb8d2b6a56194968cd25c5f596600256417fb4d394e0c","document":{"id":"W","original":{"path":"memo.txt","digest":"826981ffc208a24e75403ba9bbbfb744362b3d4b783188b42cf1110c47b00a5a","is_container":false},"decision":"withhold","pages":7,"reason":"","encloses_restricted":false}}],"recalls":[]},{"first_page":10,"approval":"451f303558a6","entries":[{"first_page":10,"last_page":11,"group":"aea0432f94752d74f846669bc0e9c3b5fd03cf83a139c2edda978482e922f845","document":{"id":"M","original":{"path":"offer.txt","digest":"990ee0506b367ae0d6e92d2582a1e84d931ccb114248c1a4795e3e8af5130e25","is_container":false},"decision":"release","pages":2,"reason":"","encloses_restricted":false}},{"first_page":12,"last_page":14,"group":"aea0432f94752d74f846669bc0e9c3b5fd03cf83a139c2edda978482e922f845","document":{"id":"P","parent":"M","original":{"path":"mail/prices.pdf","digest":"eb29b31869a439654af9a9312d76de69e421f4d80530093cfcfcedd5b137c50d","is_container":false},"decision":"release","pages":3,"reason":"","encloses_restricted":false}},{"first_page":15,"last_page":18,"group":"aea0432f94752d74f846669bc0e9c3b5fd03cf83a139c2edda978482e922f845","document":{"id":"A","parent":"M","original":{"path":"advice.pdf","digest":"1fbe33883d866dde376841f2209c38a31890a6dec8f1bced060de879d4e280b9","is_container":false},"decision":"release","pages":4,"reason":"","encloses_restricted":false}}],"recalls":[]},{"first_page":19,"approval":"08735a57b91d","entries":[{"first_page":19,"last_page":19,"group":"3455fda8741ae479aa38dbccdac7cf1fba071e9c8010db7d7d2e0b26f184c52c","document":{"id":"L","original":{"path":"letter.txt","digest":"346f478dba86603113dae35df2ade91b4dcc8976560b9a76994507530eafcfd3","is_container":false},"decision":"release","pages":1,"reason":"","encloses_restricted":false}}],"recalls":[]}],"held":[],"enclosures":[],"keeps_enclosures":true}